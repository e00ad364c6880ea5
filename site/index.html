<!doctype html>
<html lang="en">
<head>
  <meta charset="utf-8">
  <meta name="viewport" content="width=device-width, initial-scale=1">
  <title>Knock on the Pipes</title>
  <meta name="description" content="A listening puzzle. Knock on the pipes, draw what the echoes tell you, and cut the wall once.">
  <link rel="icon" href="/icon.svg">
  %SCRIPTS%
  %STYLES%
</head>
<body></body>
</html>
