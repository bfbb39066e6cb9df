<!doctype html>
<html lang="en">
<head>
  <meta charset="utf-8">
  <meta name="viewport" content="width=device-width, initial-scale=1">
  <title>The Dog Says No</title>
  <meta name="description" content="Guide a capable traveler through a station as her dog, and hope that she works out why you disobeyed.">
  %SCRIPTS%
  %STYLES%
</head>
<body></body>
</html>
