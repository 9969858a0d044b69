<!doctype html>
<html lang="en">
<head>
  <meta charset="utf-8">
  <meta name="viewport" content="width=device-width, initial-scale=1">
  <meta name="description" content="Ride beside an endless fence while the person you would have been keeps pace on the other side.">
  <title>Across the Long Fence</title>
  %SCRIPTS%
  %STYLES%
</head>
<body></body>
</html>
