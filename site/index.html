<!doctype html>
<html lang="en">
<head>
  <meta charset="utf-8">
  <meta name="viewport" content="width=device-width, initial-scale=1">
  <title>Foxfire and the Slug</title>
  <meta name="description" content="Grow the shortest glowing fungus network that survives the worst bite a slug can find.">
  <meta name="theme-color" content="#07100e">
  <link rel="icon" href="/icon.svg">
  %SCRIPTS%
  %STYLES%
</head>
<body></body>
</html>
