<!doctype html>
<html lang="en">
<head>
  <meta charset="utf-8">
  <meta name="viewport" content="width=device-width, initial-scale=1">
  <title>Shoes Waiting to Be Unpacked</title>
  <meta name="description" content="A returns dock console that opens first the parcels holding the sizes that are selling out.">
  %SCRIPTS%
  %STYLES%
</head>
<body></body>
</html>
