{"type":"enroll","id":"ada","name":"Ada Byrne","phone":"5550101","hours":{"from":"00:00","to":"23:59"},"contacts":[]}
{"type":"enroll","id":"ben","name":"Ben Okafor","phone":"5550102","hours":{"from":"00:00","to":"23:59"},"contacts":[{"name":"Chidi Okafor","phone":"5550113"},{"name":"Dora Lind","phone":"5550121"}]}
{"type":"enroll","id":"eva","name":"Eva Marsh","phone":"5550109","hours":{"from":"00:00","to":"23:59"},"contacts":[{"name":"Finn Marsh","phone":"5550131"}]}
{"type":"enroll","id":"gus","name":"Gus Petrov","phone":"5550100","hours":{"from":"00:00","to":"23:59"},"contacts":[{"name":"Hana Petrov","phone":"5550142"}]}
{"type":"enroll","id":"ida","name":"Ida Quinn","phone":"5550108","hours":{"from":"00:00","to":"23:59"},"contacts":[]}
{"type":"enroll","id":"joe","name":"Joe Ruiz","phone":"5550118","hours":{"from":"00:00","to":"23:59"},"contacts":[]}
