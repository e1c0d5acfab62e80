<style>
  body { font: 16px/1.5 system-ui, sans-serif; max-width: 70em; margin: 2em auto; padding: 0 1em; background: #16161d; color: #e4e4ea; overflow-wrap: anywhere }
  a { color: #7fd4ff }
  h1, h2 { font-family: ui-monospace, monospace; color: #ffd479 }
  table { border-collapse: collapse; width: 100% }
  th, td { text-align: left; vertical-align: top; padding: .3em .6em; border-bottom: 1px solid #33333f }
  th, time { white-space: nowrap }
  strong { color: #ff9d8a }
</style>
