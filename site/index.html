<!doctype html>
<html lang="en-AU">
<head>
  <meta charset="utf-8">
  <meta name="viewport" content="width=device-width, initial-scale=1">
  <title>Nights in Camp</title>
  %SCRIPTS%
  %STYLES%
</head>
<body></body>
</html>
