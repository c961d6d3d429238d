<!doctype html>
<html lang="en" class="dark">
<head>
  <meta charset="utf-8">
  <meta name="viewport" content="width=device-width, initial-scale=1">
  <title>Cover the Herders’ Tent</title>
  <meta name="description" content="A puzzle: lap hides and cloths round a cone of poles, so that the rain never gets inside.">
  <link rel="icon" href="/icon.svg">
  %SCRIPTS%
  %STYLES%
</head>
<body></body>
</html>
