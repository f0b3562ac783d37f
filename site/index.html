<!doctype html>
<html lang="en">
<head>
  <meta charset="utf-8">
  <meta name="viewport" content="width=device-width, initial-scale=1">
  <meta name="description" content="Change yesterday to rescue tomorrow, and leave today looking exactly the same.">
  <meta name="theme-color" content="#1d2236">
  <title>Higher on the Swing</title>
  %SCRIPTS%
  %STYLES%
</head>
<body></body>
</html>
