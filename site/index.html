<!doctype html>
<html lang="en">
<head>
  <meta charset="utf-8">
  <meta name="viewport" content="width=device-width, initial-scale=1">
  <title>The Hare Turns White</title>
  <meta name="description" content="A hare with a slowly changing coat evades two lynxes, on a hillside where the snow falls exactly as forecast.">
  %SCRIPTS%
  %STYLES%
</head>
<body></body>
</html>
