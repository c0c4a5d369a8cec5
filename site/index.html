<!doctype html>
<html lang="en">
<head>
  <meta charset="utf-8">
  <meta name="viewport" content="width=device-width, initial-scale=1">
  <title>Haba na Haba: house building in stages</title>
  <meta name="description" content="Divide a self-built house into affordable stages that can each sit through the rains, and move in early.">
  <link rel="icon" href="icon.svg">
  %SCRIPTS%
  %STYLES%
</head>
<body></body>
</html>
