<!doctype html>
<html lang="en">
<head>
  <meta charset="utf-8">
  <meta name="viewport" content="width=device-width, initial-scale=1">
  <title>Who Is Tapping Upstairs</title>
  <meta name="description" content="Read the misprinted footsteps on your ceiling, and work out which respectable neighbor takes midnight tap lessons.">
  <link rel="icon" href="/icon.svg">
  %SCRIPTS%
  %STYLES%
</head>
<body></body>
</html>
