<!doctype html>
<html lang="en">
<head>
  <meta charset="utf-8">
  <meta name="viewport" content="width=device-width, initial-scale=1">
  <meta name="description" content="Tend a herd of glacier moss balls that must keep tumbling to stay green.">
  <title>Mice Made of Moss</title>
  %SCRIPTS%
  %STYLES%
</head>
<body></body>
</html>
