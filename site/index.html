<!doctype html>
<html lang="en">
<head>
  <meta charset="utf-8">
  <meta name="viewport" content="width=device-width, initial-scale=1">
  <meta name="description" content="An idle game about getting a dragon's hoard up nine hundred steps.">
  <link rel="icon" href="/icon.svg">
  <title>All Those Stairs</title>
  %SCRIPTS%
  %STYLES%
</head>
<body></body>
</html>
