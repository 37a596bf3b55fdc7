<!doctype html>
<html lang="en" class="dark">
<head>
  <meta charset="utf-8">
  <meta name="viewport" content="width=device-width, initial-scale=1">
  <title>Unloading the Spinning Wheels</title>
  <meta name="description" content="A lunar orbiter console. Decide when to slow the wheels that point the craft, and weigh fuel against pictures.">
  %SCRIPTS%
  %STYLES%
</head>
<body></body>
</html>
