<!doctype html>
<html lang="en">
<head>
  <meta charset="utf-8">
  <meta name="viewport" content="width=device-width, initial-scale=1">
  <title>The Cow Licks the Ice</title>
  <meta name="description" content="Guide a cosmic cow's tongue through salty ice to free a sleeping god.">
  %SCRIPTS%
  %STYLES%
</head>
<body></body>
</html>
