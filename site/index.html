<!doctype html>
<html lang="en">
<head>
  <meta charset="utf-8">
  <meta name="viewport" content="width=device-width, initial-scale=1">
  <title>Break the Ant Mill</title>
  <meta name="description" content="Army ants are marching in an endless circle. Draw a short trail of scent, and lead them home.">
  %SCRIPTS%
  %STYLES%
</head>
<body></body>
</html>
