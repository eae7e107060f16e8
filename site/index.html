<!doctype html>
<html lang="en">
<head>
  <meta charset="utf-8">
  <meta name="viewport" content="width=device-width, initial-scale=1">
  <meta name="description" content="An editor for land descriptions that draws the boundary as you type, and points to the phrase most likely to be wrong.">
  <link rel="icon" href="/icon.svg">
  <title>Boundary Description Writer</title>
  %SCRIPTS%
  %STYLES%
</head>
<body></body>
</html>
