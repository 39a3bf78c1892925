<!doctype html>
<html lang="en">
<head>
  <meta charset="utf-8">
  <meta name="viewport" content="width=device-width, initial-scale=1">
  <title>The Donkey’s Sponges</title>
  <meta name="description" content="Dunk, squeeze and wring soft sponges, mix their colors, and load them on a patient donkey.">
  %SCRIPTS%
  %STYLES%
</head>
<body></body>
</html>
