<!doctype html>
<html lang="en">
<head>
  <meta charset="utf-8">
  <meta name="viewport" content="width=device-width, initial-scale=1">
  <meta name="description" content="Tow a trash bin over curbs and cobbles at dawn, until it waddles from wheel to wheel.">
  <title>Dragging the Bins Out</title>
  %SCRIPTS%
  %STYLES%
</head>
<body></body>
</html>
