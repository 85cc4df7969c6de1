<!doctype html>
<html lang="en">
<head>
  <meta charset="utf-8">
  <meta name="viewport" content="width=device-width, initial-scale=1">
  <title>Mortar and Turning Hand</title>
  <meta name="description" content="Pound and turn fufu with a partner who fits into your rhythm, and hear the dough come together.">
  %SCRIPTS%
  %STYLES%
</head>
<body></body>
</html>
