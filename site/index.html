<!doctype html>
<html lang="en">
<head>
  <meta charset="utf-8">
  <meta name="viewport" content="width=device-width, initial-scale=1">
  <title>Warmed by the Neighbors</title>
  <meta name="description" content="Why do identical apartments in a Seoul tower get such different heating bills?">
  %SCRIPTS%
  %STYLES%
</head>
<body></body>
</html>
