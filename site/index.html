<!doctype html>
<html lang="en">
<head>
  <meta charset="utf-8">
  <meta name="viewport" content="width=device-width, initial-scale=1">
  <meta name="description" content="Moor floating towns in a giant planet's sliding cloud bands, and plan round its red storm.">
  <meta name="theme-color" content="#0c0a1e">
  <link rel="icon" href="/icon.svg">
  <title>Towns on Sliding Clouds</title>
  %SCRIPTS%
  %STYLES%
</head>
<body></body>
</html>
