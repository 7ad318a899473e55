<!doctype html>
<html lang="en">
<head>
  <meta charset="utf-8">
  <meta name="viewport" content="width=device-width, initial-scale=1">
  <title>The Dragon’s Morning Stretch</title>
  <meta name="description" content="A number puzzle. Crack a sleepy creature’s joints until it stands in the pictured stretch.">
  <meta name="theme-color" content="#191a45">
  <link rel="icon" href="/icon.svg" type="image/svg+xml">
  %SCRIPTS%
  %STYLES%
</head>
<body></body>
</html>
