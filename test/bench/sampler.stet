// Shows the tasting of whatever bowl a test has stored, so that it needn't be cooked first.
import browser
import storage
import ../pot/notebook { Bowl }
import ../views/tasting { Tasting }

live samples = storage.slot("samples", List<Bowl>())

pub view Sampler() {
  if @samples.value.first() is some(bowl) { <Tasting bowl={bowl}/> }
}

live text_size = storage.slot("text_size", 16)

// A test can't set the browser's text size, so this sets the size that every rem goes by.
task enlarge_text {
  restart on @text_size.value

  root = document.document_element.as<HTMLElement>() else panic("the page has no root")
  root.style.set_property("font-size", "{@text_size.value}px")
}
