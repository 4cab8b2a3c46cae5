<style>
@page { size: A4 landscape; margin: 15mm }
body { font: 14px/1.4 Helvetica, Arial, sans-serif; color: #1f2933; max-width: 78em; margin: 2em auto;
  padding: 0 1em; -webkit-print-color-adjust: exact; print-color-adjust: exact }
h1 { font-size: 1.5em; margin-bottom: 0 }
h2 { font-size: 1.15em; margin-top: 1.8em; break-after: avoid }
h1 + p, footer { color: #5f6c7b }
footer { margin-top: 2em; font-size: 0.85em }
table { border-collapse: collapse; width: 100% }
th, td { text-align: left; vertical-align: top; padding: 0.35em 0.6em; border-bottom: 1px solid #d9dee5 }
th { border-bottom: 2px solid #1f2933 }
tr { break-inside: avoid }
.short { white-space: nowrap }
.summary { font-weight: bold; background: #f1f3f6 }
.critical { color: #b45309; font-weight: bold }
.late { color: #c0212f; font-weight: bold }
.overbooked { color: #c0212f; font-weight: bold; background: #fde8ea }
</style>
