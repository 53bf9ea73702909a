<!doctype html>
<html lang="en">
<head>
  <meta charset="utf-8">
  <meta name="viewport" content="width=device-width, initial-scale=1">
  <title>Steward of the Great Hall</title>
  <meta name="description" content="Govern a room so vast that it has weather, with promises that all come due.">
  %SCRIPTS%
  %STYLES%
</head>
<body></body>
</html>
