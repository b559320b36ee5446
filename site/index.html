<!doctype html>
<html lang="en">
<head>
  <meta charset="utf-8">
  <meta name="viewport" content="width=device-width, initial-scale=1">
  <title>Engine Sweeps by Speed</title>
  <meta name="description" content="Turns cabin noise logged against time into a curve against engine speed, and finds where it booms.">
  %SCRIPTS%
  %STYLES%
</head>
<body></body>
</html>
