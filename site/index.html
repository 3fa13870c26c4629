<!doctype html>
<html lang="en">
<head>
  <meta charset="utf-8">
  <meta name="viewport" content="width=device-width, initial-scale=1">
  <meta name="description" content="A bedtime puzzle: flop onto a sagging family bed until every head is on a pillow.">
  <link rel="icon" href="/moon.svg">
  <title>Everyone on One Mattress</title>
  <!-- Forgets the scroll that Stet keeps in the history. src/sight.stet says why. -->
  <script>history.replaceState(null, "")</script>
  %SCRIPTS%
  %STYLES%
</head>
<body></body>
</html>
