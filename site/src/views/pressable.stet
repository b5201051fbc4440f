// The buttons and switches that a tasting can cover. After a tap that closes one, Stet would drop a
// second tap that's well over 16 pixels away. So these opt out, by `data-allow-double-press`, and
// leave it to presses.stet to say what a double press is.

pub view Button(children: view(), ...button) {
  <button data-allow-double-press="" ...>children()</button>
}

// A press can land on the label or on the box, so both opt out.
pub view Switch(label: Str, is_on: Bool, on.flip: Bool) {
  <label data-allow-double-press="">
    <input
      type="checkbox"
      role="switch"
      checked={is_on}
      data-allow-double-press=""
      on.change={on.flip(checked)}
    />
    {label}
  </label>
}
