From: Acme Orders <orders@example.com>
To: {{customer.email}}
Subject: Your delivery, {{customer.name}}

{{#each}}
- {{order}}, {{item}}
{{/each}}

We'll deliver to:
{{customer.post}}
