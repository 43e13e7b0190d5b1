<!doctype html>
<html lang="en">
<head>
  <meta charset="utf-8">
  <meta name="viewport" content="width=device-width, initial-scale=1">
  <title>Say Again: messages for voice radio</title>
  <meta name="description" content="Counts a message’s groups, marks what could be misheard, and prepares the script to read aloud.">
  <link rel="icon" href="icon.svg">
  %SCRIPTS%
  %STYLES%
</head>
<body></body>
</html>
