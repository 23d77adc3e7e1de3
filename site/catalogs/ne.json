{
  "site/src/wording.Say.stop: Stop {number}": "ठाउँ {number}",
  "site/src/wording.Say.missing: Missing": "छुटेको",
  "site/src/wording.Say.get_corrected: Get it corrected": "सच्याएर ल्याउनुहोस्",
  "site/src/wording.Say.get_new: Get a new one": "नयाँ बनाएर ल्याउनुहोस्",
  "site/src/wording.Say.faulty_in_file: The copy in your file is faulty": "तपाईंको फाइलमा भएको प्रतिमा त्रुटि छ",
  "site/src/wording.Say.faulty_copy: {name} (faulty copy)": "{name} (त्रुटि भएको प्रति)",
  "site/src/wording.Say.at_home: {name} (at home)": "{name} (घरमा भएको)",
  "site/src/wording.Say.from_home: Bring from home": "घरबाट ल्याउनुहोस्",
  "site/src/wording.Say.only_from_home: There's nothing to fetch, only papers to bring from home": "अन्त कतै जानु पर्दैन, घरमा भएका कागजात मात्र ल्याउनुहोस्",
  "site/src/wording.Say.needed_for: Needed to get: {names}": "यी कागजात बनाउन चाहिन्छ: {names}",
  "site/src/wording.Say.show: Show there: {names}": "त्यहाँ देखाउनुहोस्: {names}",
  "site/src/wording.Say.take_along: Take these with you: {names}": "साथमा लैजानुहोस्: {names}",
  "site/src/wording.Say.file: File {number}": "फाइल नं. {number}",
  "site/src/wording.Say.receipt: Receipt": "दर्ता निस्सा",
  "site/src/wording.Say.received: The office has received these papers": "कार्यालयले यी कागजात बुझेको छ",
  "site/src/wording.Say.received_nothing: The office has received no papers yet": "कार्यालयले अहिलेसम्म कुनै कागजात बुझेको छैन",
  "site/src/wording.Say.return_slip: Return slip {number}": "फिर्ता पुर्जी {number}",
  "site/src/wording.Say.old_slip: This slip is no longer current.": "यो पुर्जी अब लागू हुँदैन।",
  "site/src/wording.Say.fetch: {count, plural, one {Fetch this document} other {Fetch these # documents, in this order}}": "{count, plural, one {यो कागजात ल्याउनुहोस्} other {यी # वटा कागजात यही क्रममा जुटाउनुहोस्}}",
  "site/src/wording.Say.promise: Every desk has seen your file, and this is all that they ask for. A new objection to an unchanged document needs the consent of the chief officer.": "सबै शाखाले तपाईंको फाइल हेरिसकेका छन् र मागिएका कागजात यति नै हुन्। नफेरिएको कागजातमा नयाँ आपत्ति जनाउन कार्यालय प्रमुखको स्वीकृति चाहिन्छ।",
  "site/src/wording.Say.issued_by: Issued by {name}": "जारी गर्ने: {name}",
  "site/src/wording.Say.check_first: Before you travel, check your file on our website with this code.": "हिँड्नुअघि यो कोडबाट हाम्रो वेबसाइटमा आफ्नो फाइलको अवस्था हेर्नुहोस्।",
  "site/src/wording.Say.phone: Phone: {number}": "फोन: {number}",
  "site/src/wording.Say.motto: One slip. Fewer journeys.": "एउटै पुर्जी। धाउने झन्झट कम।",
  "site/src/wording.Say.introduction: Every desk looks at your file before it comes back to you. You get one list of what to fetch, from where and in what order.": "फाइल फिर्ता गर्नुअघि सबै शाखाले हेर्छन्। के, कहाँबाट र कुन क्रममा ल्याउने भन्ने एउटै सूची पाउनुहुन्छ।",
  "site/src/wording.Say.check_file: Check your file": "आफ्नो फाइल हेर्नुहोस्",
  "site/src/wording.Say.code: The code on your receipt or slip": "निस्सा वा पुर्जीमा भएको कोड",
  "site/src/wording.Say.check: Check": "हेर्नुहोस्",
  "site/src/wording.Say.being_checked: Your file is being checked. Desks that have answered: {answered} of {desks}.": "तपाईंको फाइल जाँच हुँदैछ। {desks} मध्ये {answered} शाखाको जवाफ आइसकेको छ।",
  "site/src/wording.Say.being_decided: Every desk has answered. The result will be here soon.": "सबै शाखाको जवाफ आइसकेको छ। नतिजा छिट्टै यहाँ देखिनेछ।",
  "site/src/wording.Say.completed: Your file is complete. There's nothing more to fetch.": "तपाईंको फाइल पूरा भयो। अरू केही ल्याउनु पर्दैन।",
  "site/src/wording.Say.withdrawn: This file has been withdrawn.": "यो फाइल रद्द गरिएको छ।",
  "site/src/wording.Say.what_to_bring: What to bring": "के-के ल्याउने",
  "site/src/wording.Say.which_service: What are you applying for?": "तपाईं कुन सेवा लिन चाहनुहुन्छ?",
  "site/src/wording.Say.no_services: The office hasn't listed its services yet.": "कार्यालयले अहिलेसम्म सेवाको सूची राखेको छैन।",
  "site/src/wording.Say.tick_what_you_have: Tick what you already have.": "आफूसँग भएका कागजातमा चिनो लगाउनुहोस्।",
  "site/src/wording.Say.to_bring: Bring to the office": "कार्यालयमा ल्याउनुपर्ने",
  "site/src/wording.Say.on_the_way: Needed to get those": "ती कागजात बनाउन चाहिने",
  "site/src/wording.Say.have_everything: You have everything that this service asks for.": "यो सेवाका लागि चाहिने सबै कागजात तपाईंसँग छन्।",
  "text: No file has that code. Check all 16 digits.": "यो कोडको फाइल भेटिएन। सबै १६ अङ्क जाँच्नुहोस्।",
  "text: That service is no longer offered.": "यो सेवा अब उपलब्ध छैन।",
  "text: This is required.": "यो भर्नै पर्छ।",
  "text: The server can't be reached. Please try again.": "सर्भरसँग सम्पर्क हुन सकेन। फेरि प्रयास गर्नुहोस्।"
}
