<!doctype html>
<html lang="en">
<head>
  <meta charset="utf-8">
  <meta name="viewport" content="width=device-width, initial-scale=1">
  <meta name="description" content="Pour a beanbag sofa through the house, then pump out its air and lock it rigid.">
  <link rel="icon" href="icon.svg">
  <title>Beanbag Through the Doorway</title>
  %SCRIPTS%
  %STYLES%
</head>
<body></body>
</html>
