<!doctype html>
<html lang="en">
<head>
  <meta charset="utf-8">
  <meta name="viewport" content="width=device-width, initial-scale=1">
  <title>Square Kufic Workbench</title>
  <meta name="description" content="Draw square Kufic lettering, stretch its strokes into the empty spaces, and print a chart of its bricks.">
  <link rel="icon" href="/icon.svg">
  %SCRIPTS%
  %STYLES%
</head>
<body></body>
</html>
