<!doctype html>
<html lang="en">
<head>
  <meta charset="utf-8">
  <meta name="viewport" content="width=device-width, initial-scale=1">
  <title>The Giant Threads a Needle</title>
  <meta name="description" content="A dice game about controlling spread. Unravel big dice into small ones, and land their total in an ever narrower eye.">
  <link rel="icon" href="/icon.svg">
  %SCRIPTS%
  %STYLES%
</head>
<body></body>
</html>
