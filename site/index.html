<!doctype html>
<html lang="en">
<head>
  <meta charset="utf-8">
  <meta name="viewport" content="width=device-width, initial-scale=1">
  <title>Bulk Ship Voyage Fit</title>
  <meta name="description" content="Find the greatest load that a bulk ship can promise, and the limit that sets it.">
  %SCRIPTS%
  %STYLES%
</head>
<body></body>
</html>
