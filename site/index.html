<!doctype html>
<html lang="en">
<head>
  <meta charset="utf-8">
  <meta name="viewport" content="width=device-width, initial-scale=1">
  <title>The Uptime We Can Promise</title>
  <meta name="description" content="An exact availability calculator that counts shared dependencies once.">
  %SCRIPTS%
  %STYLES%
</head>
<body></body>
</html>
