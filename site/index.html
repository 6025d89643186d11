<!doctype html>
<html lang="en">
<head>
  <meta charset="utf-8">
  <meta name="viewport" content="width=device-width, initial-scale=1">
  <title>Flashlights Across the Valley</title>
  <meta name="description" content="Sweep binoculars over a valley of campsites, and trace a garbled rumor back to the tent that started it.">
  %SCRIPTS%
  %STYLES%
</head>
<body></body>
</html>
