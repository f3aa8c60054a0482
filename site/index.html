<!doctype html>
<html lang="en">
<head>
  <meta charset="utf-8">
  <meta name="viewport" content="width=device-width, initial-scale=1">
  <title>The Humming Fish Tank</title>
  <meta name="description" content="Keep electric fish by ear, until the tank hums a chord.">
  %SCRIPTS%
  %STYLES%
</head>
<body></body>
</html>
