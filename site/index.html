<!doctype html>
<html lang="en">
<head>
  <meta charset="utf-8">
  <meta name="viewport" content="width=device-width, initial-scale=1">
  <title>Walnuts at the Green Light</title>
  <meta name="description" content="A drum machine on a rainy neon street, where crows lay walnuts and every passing wheel plays them.">
  <meta name="theme-color" content="#080714">
  %SCRIPTS%
  %STYLES%
</head>
<body></body>
</html>
