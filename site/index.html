<!doctype html>
<html lang="en">
<head>
  <meta charset="utf-8">
  <meta name="viewport" content="width=device-width, initial-scale=1">
  <title>Sweep What Nobody Holds</title>
  <meta name="description" content="A puzzle about pointers. Rewire one arrow at a time, while a janitor sweeps up every box that nobody holds.">
  <link rel="icon" href="icon.svg">
  %SCRIPTS%
  %STYLES%
</head>
<body></body>
</html>
