<!doctype html>
<html lang="en" class="dark">
<head>
  <meta charset="utf-8">
  <meta name="viewport" content="width=device-width, initial-scale=1">
  <title>Mind the Sky Gap</title>
  <meta name="description" content="Three parcels and no ticket. Cross the city by stepping between passing airships.">
  <meta name="theme-color" content="#12152b">
  <link rel="icon" href="icon.svg">
  %SCRIPTS%
  %STYLES%
</head>
<body></body>
</html>
