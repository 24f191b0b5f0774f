<!doctype html>
<html lang="en">
<head>
  <meta charset="utf-8">
  <meta name="viewport" content="width=device-width, initial-scale=1">
  <title>The Hive Counts Itself</title>
  <meta name="description" content="A number puzzle in which every cell counts the others, and is counted by them in turn.">
  <meta name="theme-color" content="#150e07">
  <link rel="icon" href="icon.svg" type="image/svg+xml">
  %SCRIPTS%
  %STYLES%
</head>
<body></body>
</html>
