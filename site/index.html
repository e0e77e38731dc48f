<!doctype html>
<html lang="en">
<head>
  <meta charset="utf-8">
  <meta name="viewport" content="width=device-width, initial-scale=1">
  <title>Glue for a Paper Pineapple</title>
  <meta name="description" content="A logic puzzle. Find the hidden glue between sheets of tissue, then fan the ornament open.">
  %SCRIPTS%
  %STYLES%
</head>
<body></body>
</html>
