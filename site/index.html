<!doctype html>
<html lang="en">
<head>
  <meta charset="utf-8">
  <meta name="viewport" content="width=device-width, initial-scale=1">
  <title>May This Footage Be Deleted?</title>
  <meta name="description" content="A retention interview that works out which stretches of an archive recording to keep, hold or delete.">
  <link rel="icon" href="/icon.svg">
  %SCRIPTS%
  %STYLES%
</head>
<body></body>
</html>
