<!doctype html>
<html lang="en" class="light">
<head>
  <meta charset="utf-8">
  <meta name="viewport" content="width=device-width, initial-scale=1">
  <meta name="description" content="A dice race between two loose teeth, where the real skill is knowing when to double.">
  <title>Double the Tooth Money</title>
  <link rel="icon" href="/tooth.svg">
  %SCRIPTS%
  %STYLES%
</head>
<body></body>
</html>
