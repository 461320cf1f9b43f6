<!doctype html>
<html lang="en">
<head>
  <meta charset="utf-8">
  <meta name="viewport" content="width=device-width, initial-scale=1">
  <meta name="description" content="A touch typing tutor that finds the letter pairs that slow you down.">
  <title>Typing the Slow Pairs</title>
  %SCRIPTS%
  %STYLES%
</head>
<body></body>
</html>
