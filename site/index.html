<!doctype html>
<html lang="en">
<head>
  <meta charset="utf-8">
  <meta name="viewport" content="width=device-width, initial-scale=1">
  <title>Landing on the Barge</title>
  <meta name="description" content="Write a booster's flight plan as a few cards, and watch twenty descents try it at once.">
  %SCRIPTS%
  %STYLES%
</head>
<body></body>
</html>
