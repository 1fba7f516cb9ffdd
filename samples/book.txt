# पहिलो पाठ

आमाले भन्नुभयो, *हिमाल* *धेरै* *अग्लो छ ।*

*त्यहाँ सधैं हिउँ पर्छ ।* म २०८३ सालमा **पोखरा**बाट गएँ ।
