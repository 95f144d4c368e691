<!doctype html>
<html lang="en">
<head>
  <meta charset="utf-8">
  <meta name="viewport" content="width=device-width, initial-scale=1">
  <title>Grafted Instruments</title>
  <meta name="description" content="Join strings, gongs, plates and tubes with springs, then strike, bow or blow the hybrid.">
  %SCRIPTS%
  %STYLES%
</head>
<body></body>
</html>
