<!doctype html>
<html lang="en">
<head>
  <meta charset="utf-8">
  <meta name="viewport" content="width=device-width, initial-scale=1">
  <title>Ground Motion</title>
  <meta name="description" content="Turns raw earthquake sensor counts into ground velocity and displacement, and shows how far each peak can be trusted.">
  %SCRIPTS%
  %STYLES%
</head>
<body></body>
</html>
