<!doctype html>
<html lang="en">
<head>
  <meta charset="utf-8">
  <meta name="viewport" content="width=device-width, initial-scale=1">
  <title>Wheels for a Bumpy Road</title>
  <meta name="description" content="Build a strange wheel from wedges, so that a festival cart rides level over a bumpy road.">
  <link rel="icon" href="/icon.svg">
  %SCRIPTS%
  %STYLES%
</head>
<body></body>
</html>
