<!doctype html>
<html lang="en">
<head>
  <meta charset="utf-8">
  <meta name="viewport" content="width=device-width, initial-scale=1">
  <title>The Mountain Noodle Pot</title>
  <meta name="description" content="Stir noodles through a rolling boil and carry the pot up a mountain, where the lid starts dancing at a lower heat.">
  %SCRIPTS%
  %STYLES%
</head>
<body></body>
</html>
