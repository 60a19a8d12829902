<!doctype html>
<html lang="en">
<head>
  <meta charset="utf-8">
  <meta name="viewport" content="width=device-width, initial-scale=1">
  <title>Can We Open Today</title>
  <meta name="description" content="Turns a restaurant’s failed opening checks into a decision, a menu and the repair to make first.">
  %SCRIPTS%
  %STYLES%
</head>
<body></body>
</html>
