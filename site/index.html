<!doctype html>
<html lang="en">
<head>
  <meta charset="utf-8">
  <meta name="viewport" content="width=device-width, initial-scale=1">
  <meta name="description" content="Catch dead satellites in a whirling net. Every catch shifts its balance and changes the beat.">
  <meta name="theme-color" content="#070b18">
  <title>The Lopsided Space Net</title>
  %SCRIPTS%
  %STYLES%
</head>
<body></body>
</html>
