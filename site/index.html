<!doctype html>
<html lang="en">
<head>
  <meta charset="utf-8">
  <meta name="viewport" content="width=device-width, initial-scale=1">
  <title>Reachable Asteroid Finder</title>
  <meta name="description" content="Narrow a catalog of asteroids by the launch dates, flight time and fuel that your spacecraft can afford.">
  %SCRIPTS%
  %STYLES%
</head>
<body></body>
</html>
