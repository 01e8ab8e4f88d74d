<!doctype html>
<html lang="en">
<head>
  <meta charset="utf-8">
  <meta name="viewport" content="width=device-width, initial-scale=1">
  <title>The Dancing Ground</title>
  <meta name="description" content="A game of fire, cattle and prairie chickens. Burn a patchwork that makes the ranch pay and keeps the birds dancing.">
  %SCRIPTS%
  %STYLES%
</head>
<body></body>
</html>
