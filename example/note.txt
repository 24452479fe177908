From: Acme Orders <orders@example.com>
To: {{email}}
Subject: Your orders, {{name}}
Attach: {{#if status = shipped}}invoice-{{order}}.txt{{/if}}
Attach-Shared: terms.txt

Dear {{name}},

Here is where your orders stand:

{{#each}}
- {{order}}, {{item}}{{#if note}} ({{note}}){{/if}}: {{status}}
{{/each}}

{{#any status = late}}
We're sorry about the delay.
{{else}}
Everything is on its way.
{{/any}}
