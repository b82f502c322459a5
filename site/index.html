<!doctype html>
<html lang="en">
<head>
  <meta charset="utf-8">
  <meta name="viewport" content="width=device-width, initial-scale=1">
  <title>Lid on the Cauldron</title>
  <meta name="description" content="Hold down a boiling cauldron’s lid, and send surges of soup to the lodgers on nine landings.">
  <link rel="icon" href="/icon.svg">
  %SCRIPTS%
  %STYLES%
</head>
<body></body>
</html>
