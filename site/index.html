<!doctype html>
<html lang="en">
<head>
  <meta charset="utf-8">
  <meta name="viewport" content="width=device-width, initial-scale=1">
  <title>The Caller’s Lost Card</title>
  <meta name="description" content="A logic puzzle. Recover a ceilidh dance from the scraps that its dancers remember.">
  <link rel="icon" href="/icon.svg">
  %SCRIPTS%
  %STYLES%
</head>
<body></body>
</html>
