<!doctype html>
<html lang="en">
<head>
  <meta charset="utf-8">
  <meta name="viewport" content="width=device-width, initial-scale=1">
  <meta name="description" content="Aim a dolphin's puffs of air under sunken ledges, and float nine wrecks.">
  <meta name="theme-color" content="#071d33">
  <title>Air for the Wreck</title>
  %SCRIPTS%
  %STYLES%
</head>
<body></body>
</html>
