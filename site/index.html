<!doctype html>
<html lang="en">
<head>
  <meta charset="utf-8">
  <meta name="viewport" content="width=device-width, initial-scale=1">
  <title>Timecode Sums</title>
  <meta name="description" content="A drill in adding and subtracting video timecodes, including drop-frame.">
  %SCRIPTS%
  %STYLES%
</head>
<body></body>
</html>
