<!doctype html>
<html lang="en">
<head>
  <meta charset="utf-8">
  <meta name="viewport" content="width=device-width, initial-scale=1">
  <title>School Bus Loop Fit</title>
  <meta name="description" content="Plan a school bus loop: sweep each bus through its turns, see who blocks whom, and print the bays and a departure order.">
  <link rel="icon" href="/icon.svg">
  %SCRIPTS%
  %STYLES%
</head>
<body></body>
</html>
