<!doctype html>
<html lang="en">
<head>
  <meta charset="utf-8">
  <meta name="viewport" content="width=device-width, initial-scale=1">
  <title>Before, After or Concurrent</title>
  <meta name="description" content="A drill on message diagrams and vector clocks that catches you trusting the picture.">
  <link rel="icon" href="./favicon.svg">
  %SCRIPTS%
  %STYLES%
</head>
<body></body>
</html>
