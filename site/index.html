<!doctype html>
<html lang="en">
<head>
  <meta charset="utf-8">
  <meta name="viewport" content="width=device-width, initial-scale=1">
  <meta name="description" content="A puzzle: set the whole table with one yank of the cloth.">
  <meta name="theme-color" content="#150e0c">
  <link rel="icon" href="/icon.svg">
  <title>The Tablecloth Trick</title>
  %SCRIPTS%
  %STYLES%
</head>
<body></body>
</html>
