<!doctype html>
<html lang="en">
<head>
  <meta charset="utf-8">
  <meta name="viewport" content="width=device-width, initial-scale=1">
  <title>Mosaic Under the Parking Lot</title>
  <meta name="description" content="Lift a few paving slabs, work out the mirrors, turns and repeats of the mosaic beneath, and restore the whole floor.">
  %SCRIPTS%
  %STYLES%
</head>
<body></body>
</html>
